import ./sizes { PackSize, Sizes }

pub fn sizes_of(sizes: [Int]) -> Sizes {
  Sizes.of(sizes.map(size => PackSize(size))) else panic("a test gave no sizes")
}
