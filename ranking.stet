// A hand-arranged ranking in which several items may share a place.

pub module

import ./places

pub type Place = places.Place
pub type Fractional = places.Fractional
