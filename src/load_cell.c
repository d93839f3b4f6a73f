// The C side of load_cell.stet. To use another cell's library, call it from here.
// files: cell
// cc: -Icell cell/cell.c -lm
#include <stdatomic.h>
#include <stdlib.h>

#include "cell.h"
#include "stet.h"

enum { GRAMS_PER_UNIT = 100 };  // A Kg counts tenths of a kilogram.

struct Session {
  Cell *cell;

  // A session that's reopened after a crash has lost its zero, and mustn't give a reading.
  bool is_tared;

  // A call that has timed out may still be running. Later ones are refused and not queued, since a
  // tare that ran late could find a pane on the hook.
  atomic_bool is_busy;
};

static StetOutcome fail_with_status(CellStatus status) {
  switch (status) {
    case CELL_NO_RECEIVER: return fail_with_Fault(Fault_no_receiver);
    case CELL_GARBLED: return fail_with_Fault(Fault_garbled);
    case CELL_ABOVE_RANGE: return fail_with_Fault(Fault_above_range);
    case CELL_BELOW_RANGE: return fail_with_Fault(Fault_below_range);
    case CELL_OK: break;
  }
  abort();
}

static Kg round_up(int64_t grams) {
  return (Kg){.units = grams / GRAMS_PER_UNIT + (grams % GRAMS_PER_UNIT > 0)};
}

static Session *load_cell_Session_open(Text receiver, Kg range) {
  Session *self = malloc(sizeof *self);
  Cell *cell = cell_open(receiver.data, range.units * GRAMS_PER_UNIT);
  if (!self || !cell) abort();

  self->cell = cell;
  self->is_tared = false;
  atomic_init(&self->is_busy, false);
  return self;
}

static StetOutcome load_cell_Session_tare(Session *self, Kg range, StetOutcome ok(Kg result)) {
  (void)range;  // Stet checks the result against it.

  if (atomic_exchange(&self->is_busy, true)) return fail_with_Fault(Fault_busy);
  int64_t grams = 0;
  CellStatus status = cell_tare(self->cell, &grams);
  self->is_tared = status == CELL_OK;
  atomic_store(&self->is_busy, false);

  return status == CELL_OK ? ok(round_up(grams)) : fail_with_status(status);
}

static StetOutcome load_cell_Session_read(Session *self, Kg range, StetOutcome ok(Kg result)) {
  (void)range;  // Stet checks the result against it.

  if (atomic_exchange(&self->is_busy, true)) return fail_with_Fault(Fault_busy);
  bool was_tared = self->is_tared;
  self->is_tared = false;
  int64_t grams = 0;
  CellStatus status = cell_read(self->cell, &grams);
  atomic_store(&self->is_busy, false);

  // A load is too much for the cell even if a crash has lost the tare.
  if (!was_tared && status != CELL_ABOVE_RANGE) return fail_with_Fault(Fault_untared);
  if (status != CELL_OK) return fail_with_status(status);
  return ok(round_up(grams));
}

// Unlike exit, this runs none of the library's own cleanup, which could wait for a hung call.
static void load_cell_end_process(void) { _Exit(EXIT_SUCCESS); }

static void load_cell_free_Session(Session *self) {
  cell_close(self->cell);
  free(self);
}
