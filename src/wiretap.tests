// Lets a scene read every byte that reaches the server.
import net { Conn }
import ./main

// Nothing provides this. A test records its calls.
pub port Wire {
  heard(bytes: Text)
}

// Starts the real server, with a tap on its sockets, and runs a scene.
pub fn play_tapped(scene: fn()) { main.play_on(tapped_main, scene) }

// Returns the HTTP requests that the server read during `steps`, each with its headers and body.
pub fn requests_during(steps: fn()) -> List<Text> {
  earlier = Wire.heard.calls.size
  steps()
  Wire.heard.calls[earlier..].map(call => copy call.args.bytes).filter(it => not is_from_relay(it))
}

// The server also reads the mail relay's replies, which begin with a number.
fn is_from_relay(bytes: Str) -> Bool {
  bytes.size > 3 and bytes.bytes[..3].all(it => it.is_digit())
}

fn tapped_main() -> u8 {
  with Net = Tap {} { main.main() }
}

data Tap {}

Tap is Net {
  fn read(self, conn: Conn, edit into: List<u8>, max_bytes: Int) -> Net.read {
    (start, outcome) = (into.size, Net.read(conn, edit into, max_bytes))
    if into.size > start { Wire.heard(into[start..].utf8_lossy()) }
    outcome
  }

  fn read_some(self, conn: Conn, edit into: List<u8>, max_bytes: Int) -> Net.read_some {
    (start, outcome) = (into.size, Net.read_some(conn, edit into, max_bytes))
    if into.size > start { Wire.heard(into[start..].utf8_lossy()) }
    outcome
  }

  forward listen, listen_as, accept, connect, connect_public, write, write_pieces, write_counted
  forward peek, write_some, wait_for_any, wait_for_close, bytes_written, unacked_bytes, peer_key
  forward cancel_on_close, shutdown, cancel_holder, close, reset_on_close, is_open, keep_open
  forward attach_to_task
}
