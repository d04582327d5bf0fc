// A shop's list that the command's tests share, and what the command says about it.

pub const header = "name,price,weight,space,waterproofing\n"

pub const shops_header = "name,price,weight,space,waterproofing,shop\n"
pub const palace = "Palace 6,450,5.2,9,5000,Big Outdoors\n"
pub const soggy = "Soggy 2,220,2.1,2.8,1500,Tent Barn\n"
pub const ridge = "Ridge 2,199.99,1.9,2.8,3000,Big Outdoors\n"
pub const feather = "Feather 1,380,0.85,1.9,1200,Gram Counters\n"
pub const bargain = "Bargain 2,40,3,2.5,1000,Tent Barn\n"
pub const monsoon = "Monsoon 2,240.00,2.4,3,8000,Tent Barn\n"

// It ties with `ridge`, though its numbers are written another way.
pub const green_ridge = "Ridge 2 (green),199.990,1.90,2.8,3000,Tent Barn\n"
pub const ridges = ridge + green_ridge

// The listings are on lines 2 to 8, and only Soggy 2 is beaten.
pub const shops = shops_header + palace + soggy + ridge + feather + bargain + monsoon + green_ridge
pub const shops_shortlist = shops_header + bargain + ridges + monsoon + feather + palace

pub const ridge_beats_soggy = "Ridge 2 (line 4) beats Soggy 2 (line 3):\n"
  + "  price          199.99 against 220\n"
  + "  weight         1.9 against 2.1\n"
  + "  space          2.8 for both\n"
  + "  waterproofing  3000 against 1500\n"

// An incomplete listing, to go after `shops`.
pub const mystery = "Mystery 3,950,,4,2000,Tent Barn\n"
pub const mystery_excuse = "Mystery 3 (line 9) wasn't compared, because it has no weight"
pub const mystery_warning = "tents: {mystery_excuse}\n"

pub const no_tent_fits = "tents: no tent fits\n"

pub const should_be_plain =
  "should be a plain number from 0 to 9223372036854.775807, with at most 6 decimal places"
