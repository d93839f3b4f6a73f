// A library for the hook's load cell.
//
// The cell's radio receiver keeps one line in the file "load" of its folder. That's the gross load
// in kilograms, or the word "lost" while the link is down. Taring or reading while the link is down
// crashes the process.
//
// A Cell isn't thread-safe.
#pragma once
#include <stdint.h>

typedef struct Cell Cell;

typedef enum {
  CELL_OK,
  CELL_NO_RECEIVER,
  CELL_GARBLED,
  CELL_ABOVE_RANGE,
  CELL_BELOW_RANGE,
} CellStatus;

// This doesn't need the link to be up. It returns NULL if memory runs out.
Cell *cell_open(const char *folder, int64_t range_grams);
void cell_close(Cell *cell);

// Makes the present load the zero for later readings, and says what that load is.
CellStatus cell_tare(Cell *cell, int64_t *tare_grams);
CellStatus cell_read(Cell *cell, int64_t *net_grams);
