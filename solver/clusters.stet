// A union-find of the columns that are linked by rows with just two open. A cluster only grows
// until one of its columns closes, and then it all peels, so nothing is ever taken out of one.
//
// It only advises the peeler, so its claims just show that it's safe to ask.

// Clusters that are larger than this are ranked as equal.
const top_size = 255

pub type Clusters {
  parents: List<u32>,
  sizes: List<u32>,
  root_sizes: ProofOnly<List<u32>>,  // the same, with zero for a column that isn't a root

  // For each size, a linked stack of the clusters that have reached it. Entry 0 ends a stack.
  tops: [u32; top_size + 1] = [0; top_size + 1],
  entries: List<Entry>,
  largest: Size = 0,  // the stacks above this one are empty
}
  claim @sizes.size == @parents.size and @parents.size < 1 << 31 and @largest <= top_size
  claim every column, parent in @parents {
    parent < @parents.size and (parent == column or @sizes[parent] > @sizes[column])
  }
  claim @root_sizes.size == @parents.size and @root_sizes.sum() == @parents.size
  claim every column, size in @sizes {
    size > 0 and @root_sizes[column] == if @parents[column] == column { size } else { 0 }
  }
  claim @entries.size + @root_sizes.count(size => size > 0) <= @parents.size + 1
  claim every top in @tops { top < @entries.size }
  claim every i in 1..@entries.size { @entries[i].column < @parents.size and @entries[i].below < i }

data Entry { column: u32, below: u32 }

pub spec fn Clusters.column_count(self) -> Int { @parents.size }

// A number that each pop makes smaller.
pub spec fn Clusters.backlog(self) -> Int {
  claim result >= 0

  @tops.sum()
}

pub fn Clusters.new(columns: Size) -> Clusters {
  require columns < 1 << 31

  claim never panics
  claim result.column_count() == columns

  var entries: List<Entry> = [Entry { column: 0, below: 0 }]
  entries.reserve_exact(columns)
  sizes = List.filled(columns, u32(1))
  Clusters {
    parents: List.filled_by(columns, column => u32(column)),
    root_sizes: proof_only(sizes),
    sizes,
    entries,
  }
}

pub inline fn Clusters.join(edit self, a: u32, b: u32) {
  proved require a < @column_count(), b < @column_count()

  claim never panics
  claim terminates
  claim @column_count() == (old self).column_count()

  first = @root(a)
  second = @root(b)
  if first == second { return }
  large = if @sizes[first] < @sizes[second] { second } else { first }
  spec others = @root_sizes.with_item_at(first, 0).with_item_at(second, 0)
  size = @sizes[first] + @sizes[second]
  @parents[first] = large
  @parents[second] = large
  @sizes[large] = size
  @root_sizes = proof_only(others.with_item_at(large, size))

  rank = min(Int(size), top_size)
  @entries.push(Entry { column: large, below: @tops[rank] })
  @tops[rank] = u32(@entries.size - 1)
  @largest = max(@largest, rank)
}

// Returns a column of the largest cluster, which may have peeled already.
pub inline fn Clusters.pop_largest(edit self) -> u32? {
  claim never panics
  claim terminates
  claim @column_count() == (old self).column_count()
  claim if result is some(column) {
    column < @column_count() and @backlog() < (old self).backlog()
  }

  while @tops[@largest] == 0 {
    if @largest == 0 { return none }
    @largest -= 1
  }

  entry = @entries[@tops[@largest]]
  @tops[@largest] = entry.below
  entry.column
}

inline fn Clusters.root(self, column: u32) -> u32 {
  proved require column < @parents.size

  claim never panics
  claim terminates
  claim result < @parents.size and @parents[result] == result

  // Most trees are shallow, so two steps with no test usually reach the root.
  var root = @parents[@parents[column]]
  while @parents[root] != root {
    decreases u32.max_value() - @sizes[root]

    root = @parents[root]
  }

  root
}
