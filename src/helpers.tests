import ./model_stock { Held }
import ./sizes { PackSize, Sizes }
import ./stock { Bin, Count }

pub fn sizes_of(sizes: [Int]) -> Sizes {
  Sizes.of(sizes.map(size => PackSize(size))) else panic("a test gave no sizes")
}

pub fn bins_of(stock: [Held]) -> List<Bin> {
  stock.map(held => Bin { size: PackSize(held.size), count: held.count.map(count => Count(count)) })
}
