// How large a graph may be.

// The most nodes and links together. The graph library holds 2^30 edges, and this is half of that,
// which leaves room for both directions of each link. Nodes count too, since a repair may add a
// link for each.
pub const max_size = 1 << 29
