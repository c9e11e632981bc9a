// The machine that the whole program is tested on. A test file gets a new one for each test by
// saying `with main`.
import sockets { FakeSignals }
import system { FakeDisk, FakeEnv, FakeLog, FakeStdout }
import ./fake_kernel { FakeKernel }
import ./kernel { Kernel }

with Env = FakeEnv.new(),
  Fs, Disk, FileInfo, FileControl = FakeDisk.new(),
  Kernel = FakeKernel {},
  Signals = FakeSignals.new(),
  Log = FakeLog.new(),
  Stdout, Console = FakeStdout.new()
