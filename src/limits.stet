// How hard the user allows a maze to be.
import ./board { Length, max_length }

pub type Longest = Int where 2 <= it <= 9

// A limit that wasn't given is none.
pub data Limits { longest: Longest? = none }

pub const no_limits = Limits {}

pub fn Limits.largest_number(self) -> Length { @longest else max_length }
