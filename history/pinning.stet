// Pins and unpins versions. pins.stet stores their tiles, and knows nothing of the steps.

part of history

// Returns false if the version isn't retained.
pub fn History.pin(edit self, version: Version, canvas: Canvas<T>) -> Bool {
  claim if (old self).matches(canvas) { @matches(canvas) }
  claim @differs_only_in_pins(old self)
  claim result == (old self).retains(version) and (result or identical(self, old self))
  claim if result and (old self).matches(canvas) {
    every other: Version {
      @is_pinned(other) == (other == version or (old self).is_pinned(other))
    }
  }

  bounds = @bounds_of(version, canvas) else return false
  proof if @matches(canvas) { @keeps_retained(version) }
  @pins.add(Pin { version, bounds })
  prove every other: Version {
    if (old self).keeps(other) { @keeps(other) }
  }

  prove if (old self).matches(canvas) {
    every pin in @pins.list { (old self).keeps(pin.version) }
  }

  prove if (old self).matches(canvas) { @keeps_pins() }
  true
}

pub fn History.unpin(edit self, version: Version) -> Bool {
  claim @differs_only_in_pins(old self) and result == (old self).is_pinned(version)
  claim every other: Version {
    @is_pinned(other) == (other != version and (old self).is_pinned(other))
  }

  was_pinned = @pins.remove(version)

  // These make the proof quicker and steadier.
  prove every pin in @pins.list { (old @pins.list).has(pin) }
  prove every pin in @pins.list {
    if (old self).is_sound() {
      (old self).keeps(pin.version) and @bounds_in(pin.version) == pin.bounds
    }
  }

  prove every pin in @pins.list {
    if (old self).is_sound() { @keeps(pin.version) }
  }

  was_pinned
}

pub fn History.pinned(self) -> List<Version> { @pins.list.map(pin => pin.version) }
pub fn History.pin_bytes(self) -> Size { @pins.bytes(@blocks) }

fn History.sweep_pins(edit self, canvas: Canvas<T>) {
  claim if (old self).matches(canvas) { @matches(canvas) }
  claim @differs_only_in_pins(old self)

  if not @pins.needs_sweep(@bytes) { return }
  oldest = @whole_patch_to(@oldest, canvas) else panic("the oldest version is retained")
  @pins.sweep(canvas, oldest, to: @steps.first()?.first_number else @next_number())
}

// The claims above are written in these terms, which are never compiled.

pub spec fn History.is_pinned(self, version: Version) -> Bool { @pins.has(version) }

pub spec fn History.differs_only_in_pins(self, other: History<T>) -> Bool {
  identical(self, History { ..other, pins: @pins })
}

spec fn History.keeps_pins(self) -> Bool {
  // Each pin is of one of this grid's versions, and has its bounds.
  are_known = every pin in @pins.list {
    @bounds_in(pin.version) == pin.bounds and every position in 0..=@steps.size {
      @version_at(position).number != pin.version.number or @version_at(position) == pin.version
    }
  }

  // No tile is held for a version that's listed, or that hasn't been made yet.
  spares_listed = every position in 0..=@steps.size {
    every key: TileKey { @pins.tile(@version_at(position).number, key) is none }
  }

  spares_later = every number: Int, key: TileKey {
    number <= @last_issued.number or @pins.tile(number, key) is none
  }

  are_known and spares_listed and spares_later and every pin in @pins.list { @keeps(pin.version) }
}

// Whether the tiles that are held for a version, on top of the nearest listed one, are its picture.
spec fn History.keeps(self, version: Version) -> Bool {
  picture = @pictures.get(version.number) else return false
  every position in 0..=@steps.size {
    every key: TileKey {
      if @is_beneath(position, version) and key.touches(picture.bounds) {
        identical(
          (@pins.tile(version.number, key) else @picture_at(position).start_tile(key)).unstamped(),
          picture.start_tile(key).unstamped(),
        )
      }
    }
  }
}

proof fn History.keeps_retained(self, version: Version) {
  require @is_sound(), @retains(version)
  claim @keeps(version)
}
