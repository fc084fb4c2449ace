// Finds nested periods of unusually frequent events, by the method of Jon Kleinberg's "Bursty and
// Hierarchical Structure in Streams" (2002).

pub module
