// Every datagram ends with an HMAC-SHA-256 of its packet, since anyone can forge a UDP sender's
// address. It also catches a datagram that was damaged on the way.
import keys { Key }
import settings

const signature_size = 32

// The key that the probes, and whoever turns the piles, share with the server.
pub fn yard_key() -> Key {
  Keys.get_signing_key("YARD_KEY") else fail settings.invalid("YARD_KEY", "it has to be set")
}

// The key that the collector shares with the server. It's another one, so that a stolen probe can't
// acknowledge batches.
pub fn collector_key() -> Key {
  Keys.get_signing_key("COLLECTOR_KEY")
    else fail settings.invalid("COLLECTOR_KEY", "it has to be set")
}

// Fails if a probe's signature would pass for the collector's. That goes by what the keys do, since
// one key can be written in several ways, and a variable can hold several.
pub fn check_keys_differ(yard: Key, collector: Key) {
  message = "do the keys differ?"
  :ok(signatures) = Keys.sign_by_each(yard, message) else fail keys.CheckError.refused
  for signature in signatures {
    if keys.verify(collector, message, signature) is not none {
      fail settings.invalid("COLLECTOR_KEY", "it has to differ from YARD_KEY")
    }
  }
}

// Returns the datagram for a packet, or none if the host couldn't sign it in time.
pub fn sign(key: Key, packet: [u8]) -> List<u8>? {
  :ok(signature) = Keys.sign(key, packet) else return none
  concat([packet, signature])
}

// Returns a datagram's packet, or none unless it's known to be signed with this key.
pub fn verify(key: Key, datagram: [u8]) -> [u8]? {
  claim if result is some(packet) {
    any keys.verify(used, message, signature) returned verified {
      identical(used, key)
        and message == packet
        and message + signature == datagram
        and verified is not none
    }
  }

  size = try Size.of(datagram.size - signature_size)
  verified = keys.verify(key, datagram[..size], datagram[size..]) catch _ { return none }
  if verified is none { none } else { datagram[..size] }
}
