// The picture's measurements. Unlike the rules, it has y pointing down.
import ../rules/seats

pub const width = seats.table_length
pub const height = 540
pub const table_y = 500
pub const leg_length = 185
pub const pivot_y = table_y - leg_length
