// How far a file has been hashed. Like a comparison, that's done a slice at a time.
import sha256 { Sha256 }
import ./inventory { Version }
import ./record { Fingerprint }

pub type Hashing { pub readonly version: Version, state: Sha256 }

pub fn Hashing.new(version: Version) -> Hashing { Hashing { version, state: Sha256() } }

pub fn Hashing.hashed_up_to(self) -> Size { Size(@state.size()) }

// Adds the file's next bytes. A rule in main.stet says who may.
pub fn Hashing.add(edit self, bytes: [u8]) { @state.add(bytes) }

// Returns none until the file's last byte has been added.
pub fn Hashing.fingerprint(self) -> Fingerprint? {
  size = @version.stamp.size
  if @hashed_up_to() == size { Fingerprint { size, digest: @state.digest() } } else { none }
}
