// A map for keys that are only sometimes comparable, such as formats, capabilities or filters.

pub module
