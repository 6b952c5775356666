// The ranges of every length and depth, which are all in whole millimetres.

// The rules library counts in C's long, which may have only 32 bits. That's over 2,000 km.
pub type Millimetres = Int where 0 <= it <= 2_147_483_647, "must be from 0 to 2,147,483,647"
pub type Length = Int where 1 <= it <= 2_147_483_647, "must be from 1 to 2,147,483,647"
