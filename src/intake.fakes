// A test that's `with intake` starts with an empty disk and an empty log.
import system { FakeDisk, FakeLog }

with Fs, Disk, FileInfo, FileControl = FakeDisk.new(), Log = FakeLog.new()
