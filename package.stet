stet 55

// The caller names the files. The library only reads them, and reaches nothing else.
limits
  may read anything
