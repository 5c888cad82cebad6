<!doctype html>
<html lang="en">
<head>
  <meta charset="utf-8">
  <meta name="viewport" content="width=device-width, initial-scale=1">
  <title>Why This Word Comes First</title>
  <meta name="description" content="Step two words through your own alphabetical order, and see how each convention sorts your dictionary.">
  %SCRIPTS%
  %STYLES%
</head>
<body></body>
</html>
