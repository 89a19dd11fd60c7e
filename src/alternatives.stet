// The layouts that a plan is compared with, in the terms of its callers. Like the rules, these call
// none of the code that they judge.

import ./inputs { Limits, Mesh, Pass }
import ./outputs { Plan }

// Any way to store each attribute once. There's a stride for as many buffers as there are
// attributes, though some may be empty. The places of attributes that no pass reads are ignored.
pub spec data Alternative { places: List<Place>, strides: List<Int> }

pub spec data Place { buffer: Int, offset: Int }

pub spec fn is_read(index: Int, mesh: Mesh, passes: [Pass]) -> Bool {
  mesh.attributes.get(index) is some(attribute)
    and any pass in passes { pass.reads.has(attribute.name) }
}

pub spec fn Alternative.binds(self, buffer: Int, pass: Pass, mesh: Mesh) -> Bool {
  any index, attribute in mesh.attributes {
    pass.reads.has(attribute.name) and @places.get(index) is some(place) and place.buffer == buffer
  }
}

pub spec fn Alternative.bindings(self, pass: Pass, mesh: Mesh) -> Int {
  range_list(0, @strides.size).count(buffer => @binds(buffer, pass, mesh))
}

// The bytes that a pass fetches for each vertex.
pub spec fn Alternative.fetched(self, pass: Pass, mesh: Mesh) -> Int {
  range_list(0, @strides.size)
    .sum(buffer => if @binds(buffer, pass, mesh) { @strides.get(buffer) else 0 } else { 0 })
}

pub spec fn Alternative.fits(self, mesh: Mesh, passes: [Pass], limits: Limits) -> Bool {
  @places.size == mesh.attributes.size
    and @strides.size == mesh.attributes.size
    and (every stride in @strides {
      0 <= stride <= limits.max_stride and stride % limits.stride_alignment == 0
    })
    and (every pass in passes { @bindings(pass, mesh) <= limits.max_bindings })
    and every index in 0..@places.size {
      if is_read(index, mesh, passes) {
        @is_well_placed(index, mesh, limits) and @overlaps_nothing(index, mesh, passes)
      }
    }
}

pub spec fn Alternative.is_well_placed(self, index: Int, mesh: Mesh, limits: Limits) -> Bool {
  attribute = mesh.attributes[index]
  Place { buffer, offset } = @places[index]
  stride = @strides.get(buffer) else return false
  (if limits.max_buffers is some(most) { buffer < most })
    and 0 <= offset <= stride - attribute.size
    and offset % attribute.alignment == 0
    and stride % attribute.alignment == 0
    and offset % limits.offset_alignment == 0
    and stride % limits.offset_alignment == 0
}

pub spec fn Alternative.overlaps_nothing(self, index: Int, mesh: Mesh, passes: [Pass]) -> Bool {
  place = @places[index]
  every other, each in @places {
    if other != index and is_read(other, mesh, passes) and each.buffer == place.buffer {
      each.offset >= place.offset + mesh.attributes[index].size
        or place.offset >= each.offset + mesh.attributes[other].size
    }
  }
}

pub spec fn none_fits(mesh: Mesh, passes: [Pass], limits: Limits) -> Bool {
  every other: Alternative { not other.fits(mesh, passes, limits) }
}

// Whether the device would take all the attributes that are read in a single buffer.
pub spec fn one_buffer_fits(mesh: Mesh, passes: [Pass], limits: Limits) -> Bool {
  any other: Alternative {
    other.fits(mesh, passes, limits) and every place in other.places { place.buffer == 0 }
  }
}

// Whether no layout that fits would fetch fewer bytes, or as few with fewer bindings.
pub spec fn none_is_better(plan: Plan, mesh: Mesh, passes: [Pass], limits: Limits) -> Bool {
  every other: Alternative {
    if other.fits(mesh, passes, limits) { not other.is_better(plan, mesh, passes) }
  }
}

pub spec fn Alternative.is_better(self, plan: Plan, mesh: Mesh, passes: [Pass]) -> Bool {
  all = range_list(0, passes.size)
  bytes = all.sum(
    at => fetches(at, plan, passes)
      * if passes.get(at) is some(pass) { @fetched(pass, mesh) } else { 0 }
  )
  planned_bytes = all.sum(at => fetches(at, plan, passes) * planned_strides(at, plan))
  bindings = passes.sum(pass => @bindings(pass, mesh))
  bytes < planned_bytes
    or (bytes == planned_bytes and bindings < plan.passes.sum(planned => planned.bindings.size))
}

// How many vertices a pass fetches, over all of its draws.
pub spec fn fetches(at: Int, plan: Plan, passes: [Pass]) -> Int {
  if passes.get(at) is some(pass) and plan.passes.get(at) is some(planned) {
    Int(pass.draws) * planned.vertex_count
  } else {
    0
  }
}

pub spec fn planned_strides(at: Int, plan: Plan) -> Int {
  if plan.passes.get(at) is some(planned) {
    planned.bindings.sum(binding => binding.stride)
  } else {
    0
  }
}
