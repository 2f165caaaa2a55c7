// What a machine said that it has, when it was last asked.
import ./service { ListedFile }

pub data Listing {
  files: List<ListedFile> = [],
  wanted: Map<Text, ListedFile> = Map(),  // by name, those that had no receipt when it arrived
  arrived: MonotonicTime = MonotonicTime.distant_past(),
  took: Duration = 0s,
}
