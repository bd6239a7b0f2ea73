// Wording that several parts of the program share.
import ./layout { max_stand_in_delay, min_stand_in_delay }

// This follows the name of the setting or the option.
pub const stand_in_delay_range = "has to be from {min_stand_in_delay} to {max_stand_in_delay}"

pub fn spaced<T: Shown>(items: [T]) -> Text { items.map(item => "{item}").join(" ") }
