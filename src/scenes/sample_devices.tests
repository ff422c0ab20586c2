// The devices that the scenes share. A test that needs another starts from one of these.
import json { Json }

// A profile as lab staff send it, which needn't be a valid one. The defaults make a plain device.
pub data Device {
  name: Text = "plain",
  processors: List<Text> = ["arm64-v8a"],
  density: Int = 420,
  languages: List<Text> = ["en"],
  os_version: Int = 34,
  hardware: List<Text>? = none,
}

Device is Json { skip name }

pub fn Device.profile(self) -> Text { json.encode(self) }

// It suits all of the build `maps`, whose processor types have these shorter names.
pub const camera_phone = Device {
  name: "camera_phone",
  processors: ["arm64", "armv7"],
  languages: ["en-GB", "fr"],
  hardware: ["camera"],
}

// These two prefer 64-bit code to 32-bit, and differ only in their hardware.
pub const tablet = Device { name: "tablet", processors: ["arm64-v8a", "armeabi-v7a"] }
pub const nfc_phone = Device { ..tablet, name: "nfc_phone", hardware: ["nfc"] }

pub const emulator = Device { name: "emulator", processors: ["x86"] }
