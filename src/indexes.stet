// Groups, streets and blocks are all known by their indexes.

pub fn indexes_below(count: Size) -> List<Size> {
  claim result.size == count and every index in 0..count { result[index] == index }

  List.filled_by(count, index => Size(index))
}
