// Lemmas for the claims in linking.stet.
part of linking

proof fn picks_each_once(evidence: [Evidence], clusters: [List<Int>], parts: [List<Evidence>]) {
  require is_permutation(clusters.flat_map(it => it), range_list(0, evidence.size))
  require parts.size == clusters.size
  require every at, part in parts { picks(evidence, clusters[at], part) }
  claim is_permutation(parts.flat_map(it => it), evidence)

  picks_when_joined(evidence, clusters, parts)
  if evidence.first() is some(first) {
    prove identical(range_list(0, evidence.size).map(at => evidence.get(at) else first), evidence)
    prove identical(
      clusters.flat_map(it => it).map(at => evidence.get(at) else first),
      parts.flat_map(it => it),
    )
  }
}

spec fn picks(evidence: [Evidence], positions: [Int], picked: [Evidence]) -> Bool {
  picked.size == positions.size
    and every i in 0..picked.size { evidence.get(positions[i]) == picked[i] }
}

proof fn picks_when_joined(evidence: [Evidence], clusters: [List<Int>], parts: [List<Evidence>]) {
  require parts.size == clusters.size
  require every at, part in parts { picks(evidence, clusters[at], part) }
  claim picks(evidence, clusters.flat_map(it => it), parts.flat_map(it => it))

  if parts.size > 0 {
    picks_when_joined(evidence, clusters[..parts.size - 1], parts[..parts.size - 1])
  }
}
