// Who may see what. main.stet claims that nothing else can look inside a private row.
import server/backend { Staff }
import server/private_rows { Private }

// A manager may read everything. Only the server can make a `Staff`, and only for a manager.
pub fn read_as_manager<T: Copy + Owned>(_: Staff, stored: Private<T>) -> T {
  copy (stored.read(private_rows.read_as(stored.owner)) else never)
}
