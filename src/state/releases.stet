// Saving a release, and what every stock verdict and every distributor's leaflet relies on in one.
part of state

// ## Valid states

// `State.rules` has every route prove that it keeps this true.
pub spec fn State.is_valid(self) -> Bool {
  every device: Text { @has_right_release(device) }
}

pub proof fn a_new_state_is_valid() { claim State {}.is_valid() }

// The latest revision gives each country of the released requirements one entry, and each entry
// leads to a saved leaflet that's right for its countries under those requirements.
pub spec fn State.has_right_release(self, device: Str) -> Bool {
  if @revision_count(device) == 0 { return true }
  latest = @saved_revision(device, @revision_count(device)) else return false
  released = @saved_release(device) else return false
  gives_each_one(latest.leaflets, released) and every entry in latest.leaflets {
    @saved_leaflet(device, entry.id) is some(saved) and is_right(entry, saved, released)
  }
}

// ## Saving a release

pub fn State.release(
  edit self,
  device: Str,
  proposal: Proposal,
  approver: Str,
  now: Moment,
) -> Revision {
  claim @revision_count(device) == (old self).revision_count(device) + 1
  claim identical(@saved_revision(device, @revision_count(device)), some(result))
  claim result.leaflets == proposal.leaflets and result.stock == proposal.stock
  claim identical(@saved_release(device), some(proposal.requirements))
  claim @has_right_release(device)
  claim if (old self).is_valid() { @is_valid() }

  Proposal { requirements, leaflets, stock, contents, .. } = proposal
  number = @latest_number(device) + 1
  revision = Revision { approver, released_at: now, leaflets, stock }
  unsaved =
    contents.filter_map((id, it) => if @leaflets.has((device, id)) { none } else { it.weight() })
  @history_bytes.put(
    device,
    (@history_bytes.get(device) else 0) + revision.weight() + unsaved.sum(),
  )
  @revisions.insert((device, number), Private(device, revision))
  @released.put(device, Private(device, requirements))
  save_leaflets(edit @leaflets, device, contents)
  prove identical(@saved_revision(device, number), some(revision))
  prove identical(@saved_release(device), some(requirements))
  prove every entry in leaflets {
    @saved_leaflet(device, entry.id) is some(saved) and is_right(entry, saved, requirements)
  } by {
    prove contents.has(entry.id)
    if @saved_leaflet(device, entry.id) is some(saved) {
      equal_leaflet_is_right(entry, saved, contents[entry.id], requirements)
    }
  }

  revision
}

fn save_leaflets(
  edit rows: store.Table<(Text, Text), Private<Leaflet>>,
  device: Str,
  contents: Map<Text, Leaflet>,
) {
  claim every id, leaflet in contents {
    row_value(rows.row((device, id)), device) is some(saved) and saved == leaflet
  }

  claim every key: (Text, Text) {
    if (old rows).row(key) is not none or key.0 != device {
      identical(rows.row(key), (old rows).row(key))
    }
  }

  for id, leaflet in contents {
    invariant every done, content in contents {
      _rest.has(done)
        or (row_value(rows.row((device, done)), device) is some(saved) and saved == content)
    }

    row = Private(device, leaflet)
    if rows.get((device, id)) is some(earlier) {
      if earlier != row { panic("two leaflets have the same id") }
    } else {
      rows.insert((device, id), row)
    }
  }
}
