import ./helpers { every_walk }
import ./projects { Recipe }

test "a tie keeps its usual branches, and their order where they blame equally" (recipe: Recipe) {
  for project in recipe.many_projects(40, longest: [2]) {
    both = project.compared()
    ties = Ties.of(both.entries)
    for steps in every_walk(both, 0) {
      at = steps[0].entry
      blamed = steps.sum(step => max(step.waiting, 0))
      expect ties.trails[at].blamed == blamed

      (usual, branches) = (usual_branches(both.entries, at), ties.branches_at(both.entries, at))
      expect usual.all(link => branches.has(:link(link)))
      if usual.first_where(link => ties.blame(both.entries, at, :link(link)) == blamed)
          is some(first) {
        expect branches.size == usual.size and steps[1].entry == first.task
      }
    }
  }
}
