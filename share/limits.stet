// How large a workshop can be. The server enforces these, and the page's fields follow them.
import ./dye { Dye }

pub const max_vats = 6
pub const vat_capacity = Dye.of_each(300)
pub const max_orders = 40
pub const max_apprentices = 60

pub type DyeAllowance = Int where 0 <= it <= 2_000, "Allow from 0 to 2,000 units."
pub type ClothAllowance = Int where 1 <= it <= 30, "Allow from 1 to 30 cloths."

// What each apprentice in a workshop may use in all. `dye` is in units of each color.
pub data Allowance { dye: DyeAllowance = 120, cloths: ClothAllowance = 6 }
