#include "cell.h"

#include <math.h>
#include <stdbool.h>
#include <stdio.h>
#include <stdlib.h>
#include <string.h>

struct Cell {
  int64_t range_grams;
  int64_t zero_grams;
  char path[];
};

Cell *cell_open(const char *folder, int64_t range_grams) {
  size_t path_size = strlen(folder) + sizeof "/load";
  Cell *cell = malloc(sizeof *cell + path_size);
  if (!cell) return NULL;

  cell->range_grams = range_grams;
  cell->zero_grams = 0;
  snprintf(cell->path, path_size, "%s/load", folder);
  return cell;
}

void cell_close(Cell *cell) { free(cell); }

static CellStatus read_gross(const Cell *cell, int64_t *grams) {
  FILE *file = fopen(cell->path, "r");
  if (!file) return CELL_NO_RECEIVER;

  char line[64];
  size_t size = fread(line, 1, sizeof line - 1, file);
  bool is_whole = fgetc(file) == EOF && !ferror(file);
  fclose(file);
  if (!is_whole) return CELL_GARBLED;
  line[size] = '\0';

  // A line with no end may be half written, and "70" may be the start of "705". A second line
  // would mean that the first is out of date.
  size_t length = strcspn(line, "\r\n");
  if (length == size || length + strspn(line + length, "\r\n") != size) return CELL_GARBLED;
  line[length] = '\0';

  // The library that this stands in for can crash here, so its callers have to be ready for that.
  if (strcmp(line, "lost") == 0) abort();

  // By itself, strtod would also accept "nan" and hexadecimal.
  if (length == 0 || strspn(line, "+-.0123456789") != length) return CELL_GARBLED;
  char *end;
  double load = round(strtod(line, &end) * 1000);
  if (*end != '\0') return CELL_GARBLED;
  if (load > (double)cell->range_grams) return CELL_ABOVE_RANGE;
  if (load < -(double)cell->range_grams) return CELL_BELOW_RANGE;

  *grams = (int64_t)load;
  return CELL_OK;
}

CellStatus cell_tare(Cell *cell, int64_t *tare_grams) {
  CellStatus status = read_gross(cell, tare_grams);
  if (status == CELL_OK) cell->zero_grams = *tare_grams;
  return status;
}

CellStatus cell_read(Cell *cell, int64_t *net_grams) {
  int64_t gross;
  CellStatus status = read_gross(cell, &gross);
  if (status == CELL_OK) *net_grams = gross - cell->zero_grams;
  return status;
}
