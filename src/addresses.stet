// Where a player connects from. An Address can't be printed, so it can't get into what a player is
// told.
import addr
import server/store

// One IPv4 address or one IPv6 /48, as for sign-ups. Their key, `Connection.source`, is different
// in each process, so it mustn't be saved.
pub type Address { ip_version: u8, prefix: u64 }

pub Address is store.Row
pub Address is Equal

// Clients that have no IP address can't be told apart, so they share one Address.
pub fn Address.new(ip: addr.Addr?) -> Address {
  match ip?.unmapped() {
    some(:v4(bits)) => Address { ip_version: 4, prefix: bits }
    some(:v6(high, _)) => Address { ip_version: 6, prefix: high >> 16 }
    none => Address { ip_version: 0, prefix: 0 }
  }
}

// This gives the address away, so package.stet keeps it for the store's index.
pub fn Address.key(self) -> (u8, u64) { (@ip_version, @prefix) }
