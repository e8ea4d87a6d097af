// Signs and checks datagrams as README.md describes, without the server's own code.
import sha256

pub const yard_key = "the key of the yard"
pub const collector_key = "the key of the collector"
pub const both_keys: List<Text> = ["YARD_KEY={yard_key}", "COLLECTOR_KEY={collector_key}"]

pub fn signed(key: Str, packet: [u8]) -> List<u8> {
  concat([packet, sha256.hmac(key, packet).to_send()])
}

// Checks a datagram's signature, and returns its packet, or none if there was no datagram.
pub fn packet_in(key: Str, datagram: [u8]) -> List<u8>? {
  if datagram.is_empty() { return none }
  packet = datagram[..datagram.size - 32]
  expect datagram == signed(key, packet)
  packet
}
