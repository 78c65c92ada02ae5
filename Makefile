CFLAGS = -O2 -Wall -Wextra
DIST = dist
LIBRARY = $(DIST)/c/libglacier.a
LINK = $(CC) $(CFLAGS) -iquote $(DIST)/c $(filter %.c,$^) $(LIBRARY) -pthread -lm -o $@

$(DIST)/glacier: hosts/c/main.c hosts/c/plot.c hosts/c/scenario.c $(wildcard hosts/c/*.h) $(LIBRARY)
	$(LINK)

$(LIBRARY): glacier.stet $(wildcard src/*.stet)
	stet build --lib c glacier.stet -o $(DIST)/c

$(DIST)/test_%: hosts/c/test_%.c hosts/c/check.h $(LIBRARY)
	$(LINK)
