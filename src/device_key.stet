// Who may make a device. Anyone can sign up, so an operator keeps strangers out with DEVICE_KEY.
import error
import settings { Secret }
import sha256

// `secret` is none if the service has no key.
pub type DeviceKey { secret: Secret? }

pub fn from_settings() -> DeviceKey {
  // `settings` takes an empty variable for one that isn't set, which would let everyone in.
  secret = settings.secret("DEVICE_KEY")
  if secret is none and Env.names().has("DEVICE_KEY") {
    fail settings.invalid(
      "DEVICE_KEY",
      "is empty. Give it a value, or unset it to let any member make a device",
    )
  }

  DeviceKey { secret }
}

// `State.add_device` takes one of these, and only `admit` makes them.
pub check Permit {}

pub fn DeviceKey.admit(self, offered: Str?) -> Permit {
  claim succeeds == (@secret is not some(secret) or offered == secret.expose())

  secret = @secret else return Permit {}
  if offered is some(text) and sha256.constant_time_eq(text, secret.expose()) { return Permit {} }
  fail error.forbidden("Making a device takes this service's key.", code: "not_allowed")
}
