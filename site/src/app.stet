import widgets/tooltips

import ./views/comparison { Comparison }

view Page() {
  <div>
    <header class="masthead">
      <hgroup>
        <h1>"Why This Word Comes First"</h1>
        <p>"Your community's own alphabetical order, one step at a time"</p>
      </hgroup>
    </header>
    <main>
      <Comparison/>
    </main>
    <tooltips.Tooltips/>
  </div>
}
