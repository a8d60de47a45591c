// The example's species file, for other modules' tests.
import ./species_file

const plants_csv: [u8] = embed "../example/plants.csv"

pub const flora = species_file.parse(plants_csv.utf8_lossy())
