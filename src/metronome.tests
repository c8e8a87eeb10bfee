test "a metronome reads back as it was written, running or stopped" (wait: u32, since: u32?) {
  var metronome = Metronome.new(Int(wait) * 1us), encoded = List<u8>()
  if since is some(micros) { metronome.start(Int(micros) * 1us) }
  encode_to(metronome, edit encoded)
  expect try_decode(encoded) == metronome
}
