// Which plants a question is about, by name or by number. An empty list selects none.
pub type Selection<T> = every_plant | only(List<T>)
