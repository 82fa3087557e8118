// How large a workshop can be. The server enforces these, and the page's fields follow them.
import ./dye { Dye }

pub const max_vats = 6
pub const vat_capacity = Dye.of_each(300)
pub const max_orders = 40
