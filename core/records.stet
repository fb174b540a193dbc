// Stages group and order records by `key`. A grouping adds up their values, while a sort or a
// merge has to keep each value with its key.
pub data Record { key: Int, value: Int }

// One line of a grouping's answer. `sum` is wide enough for the exact total of any values.
pub data Total { key: Int, sum: i128 }
