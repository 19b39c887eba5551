// The units of the world. Water and head are whole numbers, so that nothing is lost to rounding.

// Water is counted in nanoliters, since dry clay passes on only a few of them at a step.
pub const milliliter = 1_000_000
pub const liter = 1000 * milliliter

// A cell is a centimeter square, and runs ten centimeters back from the glass.
pub const cell_volume = 10 * milliliter

// Height and suction are both *head*, which is counted in hundredths of a millimeter of water.
pub const millimeter = 100
pub const cell_height = 10 * millimeter

// A step is a minute.
pub const steps_per_hour = 60
pub const steps_per_day = 24 * steps_per_hour
