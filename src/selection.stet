// What the viewer has picked out. The map, the list and the words below them all go by it.
import ./harvest { Harvest }
import ./layout { SectionId }
import ./train { TrainId }

pub type Selection = train(TrainId) | section(SectionId)

// The train that the selected one is waiting for.
pub fn expected_train(state: Harvest, selection: Selection) -> TrainId? {
  if selection is :train(chosen) { state.wait(chosen)?.other } else { none }
}
