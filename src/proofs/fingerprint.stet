// A coordinator merges pages whose fingerprints are equal. This proves that it's right to.
part of statistics

pub spec fn has_same_counts(a: Statistics, b: Statistics, sources: [Source]) -> Bool {
  every source in sources {
    a.held(source) is some(ours) and b.held(source) is some(theirs) and ours.has_counts_of(theirs)
  }
}

pub spec fn has_collision(a: Statistics, ours: Edition, b: Statistics, theirs: Edition) -> Bool {
  is_collision(a.manifest(ours), b.manifest(theirs)) or any source in ours.sources {
    a.held(source) is some(one) and b.held(source) is some(other) and one.collides_with(other)
  }
}

// Two shards' editions have the same fingerprint just when they have the same summaries, with the
// same counts, and split queries in the same way.
pub proof fn fingerprint_covers_summaries(
  a: Statistics,
  ours: Edition,
  b: Statistics,
  theirs: Edition,
) {
  require a.backs(ours), b.backs(theirs), not has_collision(a, ours, b, theirs)

  claim (ours.fingerprint == theirs.fingerprint)
    == (ours.splitting == theirs.splitting
      and ours.sources == theirs.sources
      and has_same_counts(a, b, ours.sources))

  our_lines = ours.sources.map(source => manifest_line(source, a.held(source)))
  their_lines = theirs.sources.map(source => manifest_line(source, b.held(source)))
  prove every source in ours.sources {
    if a.held(source) is some(one) and b.held(source) is some(other) and other.is_well_formed() {
      (one.digest == other.digest) == one.has_counts_of(other)
    }
  } by {
    if a.held(source) is some(one) and b.held(source) is some(other) {
      summary.digest_covers_counts(one, other)
    }
  }

  if ours.fingerprint == theirs.fingerprint {
    // No summary's line can pass for a heading, so equal manifests have the same one.
    prove ours.splitting == theirs.splitting by {
      has_no_heading(a, ours.sources)
      has_no_heading(b, theirs.sources)
    }

    prove a.manifest_lines(ours.sources) == b.manifest_lines(theirs.sources)
    are_whole_lines(a, ours.sources)
    are_whole_lines(b, theirs.sources)
    lines_read_back(our_lines)
    lines_read_back(their_lines)
    prove every i in 0..ours.sources.size {
      ours.sources[i] == theirs.sources[i]
        and a.held(ours.sources[i])?.digest == b.held(ours.sources[i])?.digest
    } by {
      manifest_line_reads_back(
        ours.sources[i],
        a.held(ours.sources[i]),
        theirs.sources[i],
        b.held(theirs.sources[i]),
      )
    }
  } else if ours.sources == theirs.sources and has_same_counts(a, b, ours.sources) {}
}

// ## Lemmas

proof fn has_no_heading(statistics: Statistics, sources: [Source]) {
  spec lines = statistics.manifest_lines(sources)
  claim if sources.size == 0 { lines.size == 0 } else { lines.size > 0 and lines[0] != '#' }

  if sources.size > 1 { has_no_heading(statistics, sources[..sources.size - 1]) }
}

proof fn are_whole_lines(statistics: Statistics, sources: [Source]) {
  require every source in sources {
    statistics.held(source) is some(held) and is_digest(held.digest)
  }

  spec lines = sources.map(source => manifest_line(source, statistics.held(source)))
  claim every line in lines { not line.has('\n') and line.size > 0 }
}

proof fn lines_read_back(lines: [[u8]]) {
  require every line in lines { not line.has('\n') }

  claim lines.join("\n").parts('\n') == if lines.size == 0 { [[]] } else { lines }

  if lines.size > 1 { lines_read_back(lines[..lines.size - 1]) }
}

proof fn manifest_line_reads_back(a: Source, ours: Summary?, b: Source, theirs: Summary?) {
  require manifest_line(a, ours) == manifest_line(b, theirs)

  claim a == b and (ours?.digest.bytes else []) == (theirs?.digest.bytes else [])

  one = ours?.digest.bytes else []
  other = theirs?.digest.bytes else []
  joined_parts_match(
    a.shard,
    signed_decimal(a.number) + " " + one,
    ':',
    b.shard,
    signed_decimal(b.number) + " " + other,
  )
}

proof fn keeps_manifests(before: Statistics, after: Statistics) {
  claim every name: Name {
    if after.editions.row(name) is some(edition)
        and every source in edition.sources { identical(after.held(source), before.held(source)) } {
      after.manifest(edition) == before.manifest(edition)
    }
  }
}
