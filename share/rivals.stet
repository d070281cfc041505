// Whom a chase says that a yes would squeeze out. src/squeezes.stet finds them. This is in share/
// because the page is sent these types, and so needs their limit.

pub const most_names = 5

// A call's size mustn't grow with its weeks' quotes, or the list's would grow with their square.
pub type FewNames = List<Text> where it.size <= most_names

// How many jobs would stop fitting if a customer said yes, and whose are the biggest.
pub data Rivals { count: Int = 0, names: FewNames = [] }
