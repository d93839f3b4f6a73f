# Glazing Lift Sequencer

Orders the lifts of a curtain wall's panes, and checks each against the crane's load chart.
