import system { FakeLog, FakeStdout }

test "the page has every word, and the two long scenes each take a second panel" {
  var stdout = FakeStdout.new()
  code = with Console = edit stdout, Log = FakeLog.new() { main() }
  page = stdout.out.utf8_lossy()
  expect code == 0
  expect page.count("font-family") == scenes.size + 2
  expect page.count("...<") == 1 and page.count(">...") == 1
  for scene in scenes {
    for word in scene.dialogue.flat_map(speech => speech.words) {
      expect page.contains(word.text.replace("'", "&#39;"))
    }
  }
}
