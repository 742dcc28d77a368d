part of fit

// Samples that count as one bandwidth get the same fit, whatever their bandwidths are.
pub proof fn close_bandwidths_change_nothing(measured: Samples, others: Samples) {
  require measured.size == others.size
  require every i, sample in measured {
    identical(others[i], Sample { ..sample, bandwidth: others[i].bandwidth })
  }

  claim if fit(measured) returns ours
      and fit(others) returns theirs
      and has_one_bandwidth(measured)
      and has_one_bandwidth(others) {
    identical(ours, theirs)
  }

  prove identical(without_bandwidths(measured), without_bandwidths(others))
}
