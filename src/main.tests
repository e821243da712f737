// Puts the real main on a simulated machine. The tests that use it are in end_to_end/.
import server/scenarios { peer_address }

with scenarios

pub const positions: [u8] = embed "../sample/positions.csv"
pub const inventory: [u8] = embed "../sample/inventory.csv"

// The machine starts with the sample's sheets, as pos and inv.
pub fn with_tool(scene: fn()) {
  variables: [Str] = [
    "CUSTODIAN_URL={peer_address("custodian")}",
    "CUSTODIAN_TOKEN=placeholder-token",
    "XDG_STATE_HOME=/state",
  ]
  files: [(Str, [u8])] = [("pos", positions), ("inv", inventory)]
  scenarios.run(main, autostart: false, settings: variables, files: files, scene)
}
