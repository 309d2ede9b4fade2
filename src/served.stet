// The span of time for which the server has served its callers, which is what a timeout goes by.
pub data Served {
  since: Moment,    // It began to listen then.
  through: Moment,  // It has carried out every request that had arrived by then.
}
