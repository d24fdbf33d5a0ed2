// The changes are taken from the plan's settings, so making some of them gives a mixture of those
// and the dump's.
part of advice

spec fn are_taken_from(planned: Settings, changes: [Change]) -> Bool {
  every change in changes { change.choice == choice_for(planned, change.setting) }
}

proof fn safety_carries_over(request: Request, dump: Dump, planned: Settings, changes: [Change]) {
  require are_taken_from(planned, changes)
  require is_always_correct(dump.wiring, dump.settings, planned, request)
  claim is_never_spoiled(request, dump, changes)

  prove every settings: Settings {
    if is_reached_by_some(changes, dump, settings) { is_mixture(settings, dump.settings, planned) }
  }
}
