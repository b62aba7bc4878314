import system { FakeDisk }

with Fs, Disk, FileInfo, FileControl = FakeDisk.new()

test "files of several blocks are merged into one" {
  Fs.files["even"] = encoded(List.filled_by(5000, n => u64(2 * n)))
  Fs.files["odd"] = encoded(List.filled_by(5000, n => u64(2 * n + 1)))
  Fs.files["empty"] = []
  _ = merge_files("out", [io.open("even"), io.open("empty"), io.open("odd")])
  expect Fs.files["out"] == encoded(List.filled_by(10_000, n => u64(n)))
}

test "a bad file leaves no output behind" {
  Fs.files["unsorted"] = encoded([2, 1])
  Fs.files["cut"] = [1, 2, 3]
  expect merge_files("out", [io.open("unsorted")]) fails forecast_merge.Unsorted {
    run: 0,
    record: 1,
  }

  expect merge_files("out", [io.open("cut")]) fails PartialRecord { file: "cut" }
  expect not Fs.files.has("out")
}

test "a file may end on a full block, or partway through a record after one" {
  keys = List.filled_by(each(1, 2) * block_records + each(-1, 0, 1), n => u64(n))
  Fs.files["in"] = encoded(keys)
  _ = merge_files("out", [io.open("in")])
  expect Fs.files["out"] == encoded(keys)

  Fs.files["cut"] = encoded(keys) + [0xff]
  expect merge_files("out", [io.open("cut")]) fails PartialRecord { file: "cut" }
  expect Fs.files["out"] == encoded(keys)
}
