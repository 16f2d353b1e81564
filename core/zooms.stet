// How one cell of the table holds different rules for different zoom settings.

// Stands for one zoom setting, and never for another in that lens or its copies. The comment on
// `Lens` says how.
pub data ZoomId { number: Int }

// Whose rule is meant: the one that the zoom settings share, or one setting's own.
pub type Scope = shared | zoom(ZoomId)

// A zoom setting uses its own rule if it has one, and otherwise the shared rule.
pub data Cell<R: Owned + Copy> { shared: R, own: Map<ZoomId, R> = Map() }

// The rule that was written for just this scope, if any.
pub spec fn Cell.written(self, scope: Scope) -> R? {
  match scope {
    :shared => @shared
    :zoom(zoom) => @own.get(zoom)
  }
}

pub fn Cell.rule(self, scope: Scope) -> R {
  if scope is :zoom(zoom) and @own.get(zoom) is some(own) { own } else { @shared }
}

pub fn Cell.has_own(self, scope: Scope) -> Bool { scope is :zoom(zoom) and @own.has(zoom) }

pub fn Cell.set(edit self, scope: Scope, take rule: R) {
  match scope {
    :shared => @shared = rule
    :zoom(zoom) => @own[zoom] = rule
  }
}

pub fn Cell.clear_own(edit self, zoom: ZoomId) { _ = @own.swap_remove(zoom) }

pub fn Cell.copy_own(edit self, from: ZoomId, to: ZoomId) {
  if @own.has(from) { @own[to] = @rule(:zoom(from)) }
}

// Whether the shared rule, or any zoom setting's own, passes a test.
pub fn Cell.any<R: Owned + Copy, E>(self, passes: fn(R) -> Bool fails E) -> Bool fails E {
  claim if succeeds and not result {
    every scope: Scope { passes(@rule(scope)) returns false }
  }

  claim if every scope: Scope { passes(@rule(scope)) returns false } { succeeds and not result }

  prove identical(@rule(:shared), @shared)
  prove every zoom, own in @own { identical(@rule(:zoom(zoom)), own) }
  if passes(@shared) { return true }
  for _, rule in @own {
    if passes(rule) { return true }
  }

  false
}

// Rewrites the shared rule and each zoom setting's own.
pub fn Cell.map(self, rewrite: fn(R) -> R) -> Cell<R> {
  claim identical(result.shared, rewrite(@shared))
  claim every zoom: ZoomId { result.own.has(zoom) == @own.has(zoom) }
  claim every zoom, rule in result.own { identical(rule, rewrite(@own[zoom])) }
  claim every scope: Scope { identical(result.rule(scope), rewrite(@rule(scope))) }

  var own = copy @own
  for _, edit rule in own { rule = rewrite(rule) }
  Cell { shared: rewrite(@shared), own }
}

// Each scope's rule is as it was, or is the one that `source` had.
pub spec fn Cell.reuses(self, before: Cell<R>, source: Scope) -> Bool {
  every scope: Scope {
    identical(@rule(scope), before.rule(scope)) or identical(@rule(scope), before.rule(source))
  }
}
