stet 55

// The sites that the page may load from or send to.
limits site
  may connect to self

ui site/
