// Decides which steps the budget has room for, and drops the others.

part of history

pub fn History.could_hold(self, patch: Patch<T>) -> Bool { step_bytes(patch) <= @budget }

// The undone steps are settled first, so that none to undo goes for one that's then dropped too.
pub fn History.set_budget(edit self, budget: Size, canvas: Canvas<T>) {
  claim if (old self).matches(canvas) { @matches(canvas) }
  claim @budget == budget and @bytes <= @budget
  claim @is_trimmed_from(old self)
  claim if (old self).is_sound() { (old self).fits_no_more_redo(@redo_count(), budget) }

  @drop_undone(keep: @redo_count_within(budget))
  prove if (old self).matches(canvas) { @matches(canvas) }
  spec before = self
  @budget = budget

  // These make the proof quicker and steadier.
  prove if before.keeps_pins() { @keeps_pins() }
  @fit_budget()
  prove identical(@picture_at(@done), (old self).picture_at(old @done))
  @sweep_pins(canvas)
}

// The most steps to redo that would fit a budget if there were none to undo. Their size depends on
// what they share, so this tries dropping the steps to undo, and then the others from the far end.
fn History.redo_count_within(self, budget: Size) -> Size {
  claim result <= @redo_count()
  claim if @is_sound() { @fits_no_more_redo(result, budget) }

  if @bytes <= budget or @redo_count() == 0 { return @redo_count() }
  var released = Released(), bytes: Int = @bytes, first = 0, end = @steps.size
  while bytes > budget {
    invariant 0 <= first <= @done <= end <= @steps.size and @blocks.has_sizes_of(released)
    invariant bytes
      == @steps.items()[first..end].sum(step => step.bytes) - @blocks.repeated_bytes_after(released)
    invariant if @is_sound() {
      every id: BlockId {
        @blocks.repeats_after(released, id)
          == max(@holders_among(@steps.items()[first..end], id) - 1, 0)
      }
    }

    invariant if @is_sound() { @fits_no_more_redo(end - @done, budget) }

    spec kept = @steps.items()[first..end]
    prove if @is_sound() { bytes == @bytes_of(kept) } by {
      @blocks.repeats_follow_holders(released, id => @holders_among(kept, id))
    }

    if first < @done {
      bytes -= @try_drop(first, edit released)
      first += 1
    } else {
      end -= 1
      bytes -= @try_drop(end, edit released)
    }
  }

  end - @done
}

// Returns what dropping a step would take off `bytes`, if those in `released` had gone before it.
fn History.try_drop(self, at: Int, edit released: Released) -> Int {
  @steps[at].bytes - @blocks.try_release(@steps[at].patch.tiles, edit released)
}

// Any steps to redo have to fit by themselves.
fn History.fit_budget(edit self) {
  claim @budget == old @budget and @bytes <= @budget
  claim @is_trimmed_from(old self) and @redo_count() == (old self).redo_count()

  while @bytes > @budget { @drop_oldest() }
  @free_spare_room()
}

// As a method of its own, this is proved to keep the history sound apart from the loop above.
fn History.free_spare_room(edit self) {
  if @high_water.has_fallen(@steps.size, one_in: 4) { @steps.shrink_to_fit() }
}

// Redo has to start from the step that was last undone, so undone steps go from the far end.
fn History.drop_undone(edit self, keep: Size) {
  require keep <= @redo_count()
  claim @done == old @done and @redo_count() == keep
  claim every at in 0..@steps.size { identical(@steps[at], (old @steps)[at]) }
  claim @budget == old @budget and @oldest == old @oldest and identical(@pictures, old @pictures)

  while @redo_count() > keep { @drop_newest() }
}

fn History.drop_done(edit self) {
  claim @done == 0 and @redo_count() == (old self).redo_count()
  claim @budget == old @budget and @version() == (old self).version()
  claim identical(@pictures, old @pictures)

  while @done > 0 { @drop_oldest() }
}

fn History.drop_oldest(edit self) {
  require @done > 0

  @done -= 1
  @bytes -= @steps[0].bytes - @blocks.release(@steps[0].patch.tiles)
  @oldest = @steps[0].leads_to
  @pins.inherit(@steps[0].patch.tiles, @steps[0].bytes, from: 0, to: @steps[0].first_number)
  @steps.pop_front()
  prove every at in 0..@steps.size { identical(@steps[at], (old @steps)[at + 1]) }

  // These make the proof quicker and steadier.
  prove every at in 0..=@steps.size { @version_at(at) == (old self).version_at(at + 1) }
  prove every at in 0..=@steps.size { identical(@picture_at(at), (old self).picture_at(at + 1)) }
  prove if (old self).is_sound() { @keeps_pins() }
}

// This can add to `bytes`, since the history then pays for any blocks that it shared with the
// newest version.
fn History.drop_newest(edit self) {
  require @done < @steps.size

  newest = @steps[@steps.size - 1]
  @pins.inherit(newest.patch.tiles, newest.bytes, from: newest.first_number, to: @next_number())
  @bytes -= newest.bytes - @blocks.release(newest.patch.tiles)
  @steps.pop_back()
}

// The claims above are written in these terms, which are never compiled.

// Whether this is an unbroken run of an earlier history's steps, with no room for the one before.
pub spec fn History.is_trimmed_from(self, earlier: History<T>) -> Bool {
  oldest_dropped = earlier.done - @done
  oldest_dropped >= 0
    and @redo_count() <= earlier.redo_count()
    and @version() == earlier.version()
    and identical(@pictures, earlier.pictures)
    and identical(@current, earlier.current)
    and @oldest == earlier.version_at(oldest_dropped)
    and (every at in 0..@steps.size { identical(@steps[at], earlier.steps[oldest_dropped + at]) })
    and (oldest_dropped == 0 or @bytes + @cost_of(earlier.steps[oldest_dropped - 1]) > @budget)
}

// What keeping a step that has been dropped would add.
spec fn History.cost_of(self, step: Step<T>) -> Int {
  step.bytes - @blocks.held_bytes(step.patch.tiles)
}

// Whether any more than `count` steps to redo would be over a budget, even with none to undo.
pub spec fn History.fits_no_more_redo(self, count: Size, budget: Size) -> Bool {
  every end in @done + count + 1..=@steps.size { @bytes_of(@steps.items()[@done..end]) > budget }
}

// What the history would count if it only had these of its steps.
spec fn History.bytes_of(self, kept: [Step<T>]) -> Int {
  kept.sum(step => step.bytes) - @blocks.repeated_bytes_if(id => @holders_among(kept, id))
}

// How many hold a block, of the canvas and these steps.
spec fn History.holders_among(self, kept: [Step<T>], id: BlockId) -> Int {
  kept.count(step => has_block(step.patch.tiles, id)) + Int(has_block(@current.tiles, id))
}
