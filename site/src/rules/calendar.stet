// The century, in years, in generations and in the elevator's floors.

pub const first_year = 1925
pub const years_per_generation = 2
pub const generations_per_ride = 10
pub const top_floor = 5

// This one is born in 2025.
pub const last_generation = top_floor * generations_per_ride

// The elevator's stops. The ground floor is the year in which the club was founded.
pub type Floor = Int where 0 <= it <= top_floor

// The number of the generation that's on show at a floor.
pub fn generation_at(floor: Floor) -> Size { floor * generations_per_ride }

// This is none for a generation that the elevator passes without stopping.
pub fn floor_of(generation: Size) -> Floor? {
  if generation % generations_per_ride != 0 { return none }
  Floor.of(generation / generations_per_ride)
}

pub fn year_of(generation: Int) -> Int { first_year + generation * years_per_generation }

pub fn year_at(floor: Int) -> Int { year_of(floor * generations_per_ride) }
