test relate {
  ["a", "b"], ["a", "b"]      => :same
  [], []                      => :same
  ["a"], ["a", "b", "c"]      => :into_itself
  ["a", "b"], ["a"]           => :onto_ancestor
  ["a"], ["ab", "c"]          => :forks(0)
  ["a", "b", "c"], ["a", "z"] => :forks(1)
}
