import ./grid { Cell }
import ./model
import ./samples

test "all 256 neighborhoods are judged as flood fill judges them" {
  for bits in 0..512 {
    grid = samples.numbered(3, 3, bits)
    if not grid.is_filled(1, 1) { continue }
    around = Neighborhood.of(grid, grid.position_of(1, 1))
    expect around.is_simple() == model.is_simple(grid, Cell { x: 1, y: 1 })
    expect around.is_tip() == model.is_tip(grid, Cell { x: 1, y: 1 })
  }
}
