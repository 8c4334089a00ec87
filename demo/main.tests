import system { FakeDisk, FakeEnv, FakeLog, FakeStdout }

with Fs, Disk, FileInfo, FileControl = FakeDisk.new(), Log = FakeLog.new()

fn run(args: List<Text>) -> (u8, Text) {
  var stdout = FakeStdout.new()
  code = with Console = edit stdout, Env = FakeEnv { arguments: args } { main() }
  (code, stdout.out.utf8_lossy())
}

test "with no arguments, it lists the slices of its own beat" {
  (code, output) = run([])
  expect code == 0 and output.lines().size == 11
  expect output.lines()[0] == "104.00 bpm, 4 steps a beat, a loop of 4 beats, confidence 1.00"
  expect output.lines()[4] == "    25138    38090     0.97      2.1"
}

test "it saves a file's slices in reverse order" {
  var samples = List.filled(3000, F32(0))
  samples[1001] = 0.5
  Fs.files["loop.wav"] = try wav.encode(wav.Sound { samples, channels: 1, sample_rate: 8000 })

  expect run(["loop.wav", "50", "reversed.wav"]).0 == 0
  expect wav.decode(try Fs.files.get("reversed.wav")).samples == samples[1000..] + samples[..1000]
}

test "a sensitivity that's out of range is refused" { expect run(["loop.wav", "101"]) == (2, "") }
