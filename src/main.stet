// Finds every page that a change to a template affects.
fn main() {}
