// Whatever replaces all of the work, or takes it out of the browser.
import browser
import widgets/dialog
import widgets/toasts

import ../rules/archive { read_dictionary, sorted_list_text, write_dictionary }
import ../rules/dictionary { Dictionary }
import ./bench
import ./work

// A file that has been read, and is waiting for leave to replace the work.
var offered: Dictionary? = none

pub fn download_list() {
  Files.download(File([sorted_list_text(work.rows)], "word-list.txt"))
}

pub fn download_work() {
  Files.download(File([write_dictionary(work.dictionary)], "dictionary.json"))
}

pub action open_work(file: File) {
  queue if running

  text = await Files.read_text(file)
  opened = (if text is some(contents) { read_dictionary(contents) } else { none }) else {
    toasts.show(
      "That isn't a dictionary.json from this page, so nothing was changed. To bring in a list, paste it into Add words.",
      kind: :error,
      duration: 12s,
    )
    return
  }

  @offered = opened
}

// This can't be part of `open_work`. The file field is replaced once it has been used, and a
// question that its handler had led to would then be withdrawn.
task ask_about_file {
  restart on @offered

  opened = copy @offered else return
  if await may_replace("Open the file") { begin_with(opened) }
  @offered = none
}

pub fn may_replace(accept: Str) -> Bool {
  await dialog.confirm(
    "Replace this alphabet and its words?",
    detail: "Undo brings them back until you leave the page. To keep them for good, download them first.",
    accept: accept,
  )
}

pub fn begin_with(dictionary: Dictionary) {
  work.replace_all(dictionary)
  bench.suggest_pair()
}
