// The C side of load_cell.stet. To use another cell's library, call it from here.
// files: cell
// cc: -Icell cell/cell.c -lm
#include <errno.h>
#include <stdatomic.h>
#include <stdio.h>
#include <stdlib.h>
#include <string.h>

#include "cell.h"
#include "stet.h"

enum { GRAMS_PER_UNIT = 100 };  // A Kg counts tenths of a kilogram.

struct Session {
  Cell *cell;

  // A session that's reopened after a crash has lost its zero, and mustn't give a reading.
  bool is_tared;

  // A call that has timed out may still be running. Later ones are refused and not queued, since a
  // tare that ran late could find a pane on the hook.
  atomic_bool is_busy;

  char folder[];
};

static Answer failed(Fault fault) { return (Answer){.kind = Answer_failed, .failed = fault}; }

static Answer failed_with_status(CellStatus status) {
  switch (status) {
    case CELL_NO_RECEIVER: return failed(Fault_no_receiver);
    case CELL_GARBLED: return failed(Fault_garbled);
    case CELL_ABOVE_RANGE: return failed(Fault_above_range);
    case CELL_BELOW_RANGE: return failed(Fault_below_range);
    case CELL_OK: break;
  }
  abort();
}

static Answer load_rounded_up(int64_t grams) {
  Kg load = {.units = grams / GRAMS_PER_UNIT + (grams % GRAMS_PER_UNIT > 0)};
  return (Answer){.kind = Answer_load, .load = load};
}

static Session *load_cell_Session_open(Text folder, Kg range) {
  Session *self = malloc(sizeof *self + folder.size + 1);
  Cell *cell = cell_open(folder.data, range.units * GRAMS_PER_UNIT);
  if (!self || !cell) abort();

  self->cell = cell;
  self->is_tared = false;
  atomic_init(&self->is_busy, false);
  memcpy(self->folder, folder.data, folder.size + 1);
  return self;
}

static void load_cell_Session_ping(Session *self) { (void)self; }

// Returns 0, or the reason why this name in the receiver's folder can't be opened.
static int try_to_open(const Session *self, const char *name) {
  size_t size = strlen(self->folder) + strlen(name) + sizeof "/";
  char *path = malloc(size);
  if (!path) abort();

  snprintf(path, size, "%s/%s", self->folder, name);
  FILE *file = fopen(path, "r");
  int error = file ? 0 : errno;
  if (file) fclose(file);
  free(path);
  return error;
}

static bool load_cell_Session_is_let_in(Session *self, bool has_plain_file) {
  // A receiver may remove its file each time that it writes it, or even make its folder again.
  int error = has_plain_file ? try_to_open(self, "load") : ENOENT;
  if (error == ENOENT) error = try_to_open(self, ".");
  return error != EACCES;
}

static Answer load_cell_Session_tare(Session *self, Kg range) {
  (void)range;  // Stet checks the result against it.

  if (atomic_exchange(&self->is_busy, true)) return failed(Fault_busy);
  int64_t grams = 0;
  CellStatus status = cell_tare(self->cell, &grams);
  self->is_tared = status == CELL_OK;
  atomic_store(&self->is_busy, false);

  return status == CELL_OK ? load_rounded_up(grams) : failed_with_status(status);
}

static Answer load_cell_Session_read(Session *self, Kg range) {
  (void)range;  // Stet checks the result against it.

  if (atomic_exchange(&self->is_busy, true)) return failed(Fault_busy);
  bool was_tared = self->is_tared;
  self->is_tared = false;
  int64_t grams = 0;
  CellStatus status = cell_read(self->cell, &grams);
  atomic_store(&self->is_busy, false);

  // A load is too much for the cell even if a crash has lost the tare.
  if (!was_tared && status != CELL_ABOVE_RANGE) return failed(Fault_untared);
  if (status != CELL_OK) return failed_with_status(status);
  return load_rounded_up(grams);
}

// Unlike exit, this runs none of the library's own cleanup, which could wait for a hung call.
static void load_cell_end_process(void) { _Exit(EXIT_SUCCESS); }

static void load_cell_free_Session(Session *self) {
  cell_close(self->cell);
  free(self);
}
