// A waiting list for bundles of counted resources, where small requests may pass a large one only a
// limited number of times.

pub module
