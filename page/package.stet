stet 55

// The sites that the page may load from or send to.
limits site
  may connect to self

ui site/

// The Wasm module is outside site/, because one that provides Random can't be built under the
// limits above. It can use no port of the browser's, so it can't connect to anything.
shared wasm/
