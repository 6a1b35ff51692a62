// Fits a small heat-flow model to a milk chiller's log, to tell warm milk from leaking insulation
// and weakening refrigeration.

// A panic would end the caller's whole batch.
must not panic
