# layout
Works out the size, the alignment and the field offsets of nested records, arrays and variants.
