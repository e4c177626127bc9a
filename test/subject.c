// A program to measure. Its one argument chooses what it does before it goes to sleep.
#define _GNU_SOURCE
#include <fcntl.h>
#include <pthread.h>
#include <signal.h>
#include <stdio.h>
#include <stdlib.h>
#include <string.h>
#include <sys/mman.h>
#include <unistd.h>

enum { PAGE = 4096, ANONYMOUS = MAP_PRIVATE | MAP_ANONYMOUS };

// Adds this process to the file "pids", so that a test can check that it was stopped.
static void *sleep_forever(void *unused) {
  dprintf(open("pids", O_WRONLY | O_CREAT | O_APPEND, 0644), "%d\n", getpid());
  for (;;) pause();
  return unused;
}

static void map(void *address, size_t size, int protection, int flags, int file) {
  if (mmap(address, size, protection, flags, file, 0) == MAP_FAILED) exit(90);
}

int main(int count, char **arguments) {
  const char *mode = count > 1 ? arguments[1] : "";
  if (!strcmp(mode, "workers")) {
    for (int worker = 0; worker < 4 && fork(); worker++) {}
  } else if (!strcmp(mode, "daemon")) {
    if (fork()) return 0;
    setsid();
  } else if (!strcmp(mode, "fails-after-fork")) {
    if (fork()) return 7;
  } else if (!strcmp(mode, "first-thread-exits")) {
    pthread_t thread;
    pthread_create(&thread, NULL, sleep_forever, NULL);
    pthread_exit(NULL);
  } else if (!strcmp(mode, "ignores-term")) {
    signal(SIGTERM, SIG_IGN);
    fork();
  } else if (!strcmp(mode, "restless")) {
    for (;;) map(NULL, PAGE, PROT_READ, ANONYMOUS, -1), usleep(1000);
  } else if (!strcmp(mode, "huge-map")) {
    // Linux allows 65,530 by default. Neighbors differ in protection, so that they aren't merged.
    for (size_t pages = 1; pages <= 60000; pages++) {
      map(NULL, pages * PAGE, pages % 2 ? PROT_READ : PROT_NONE, ANONYMOUS | MAP_NORESERVE, -1);
    }
  } else if (!strcmp(mode, "many-workers")) {
    for (int worker = 0; worker < 300 && fork(); worker++) {}
  } else if (!strcmp(mode, "fixed")) {
    map((void *)0x200000000, PAGE, PROT_READ | PROT_WRITE, ANONYMOUS | MAP_FIXED, -1);
  } else if (!strcmp(mode, "session-file")) {
    char name[] = "sessions.XXXXXX";
    map((void *)0x200000000, PAGE, PROT_READ | PROT_WRITE, MAP_SHARED | MAP_FIXED, mkstemp(name));
  } else if (!strcmp(mode, "file-anywhere") || !strcmp(mode, "file-low")) {
    // The stack's address has a random page number, of which "file-low" uses only twelve bits.
    unsigned long low = 0x200000000 + ((unsigned long)&mode & 0xfff000);
    void *hint = !strcmp(mode, "file-low") ? (void *)low : NULL;
    map(hint, PAGE, PROT_READ, MAP_PRIVATE, open("keys", O_RDONLY));
  } else if (!strcmp(mode, "code-anywhere") || !strcmp(mode, "code-low")) {
    unsigned long low = 0x200000000 + ((unsigned long)&mode & 0xfff000);
    map(!strcmp(mode, "code-low") ? (void *)low : NULL, PAGE, PROT_READ | PROT_EXEC, ANONYMOUS, -1);
  } else if (!strcmp(mode, "code-fixed")) {
    map((void *)0x200000000, PAGE, PROT_READ | PROT_EXEC, ANONYMOUS | MAP_FIXED, -1);
  } else if (!strcmp(mode, "code-falls-back")) {
    // The file has a byte for each launch, and every sixth launch has no random offset.
    int launches = open("launches", O_WRONLY | O_CREAT | O_APPEND, 0644);
    if (write(launches, ".", 1) != 1) return 92;
    unsigned long offset = lseek(launches, 0, SEEK_CUR) % 6 ? (unsigned long)&mode & 0xfff000 : 0;
    map((void *)(0x200000000 + offset), PAGE, PROT_READ | PROT_EXEC, ANONYMOUS | MAP_FIXED, -1);
  } else if (!strcmp(mode, "writable-in-worker")) {
    if (!fork()) map(NULL, PAGE, PROT_READ | PROT_WRITE | PROT_EXEC, ANONYMOUS, -1);
  } else if (!strcmp(mode, "jit") || !strcmp(mode, "two-jits")) {
    int writable_code = PROT_READ | PROT_WRITE | PROT_EXEC;
    map(NULL, 64 << 10, writable_code, ANONYMOUS, -1);
    // This one can't be read, so that the kernel doesn't merge the two.
    if (!strcmp(mode, "two-jits")) map(NULL, 64 << 20, writable_code & ~PROT_READ, ANONYMOUS, -1);
  } else if (!strcmp(mode, "mapped-twice") || !strcmp(mode, "temporary-code")) {
    char name[] = "ffiXXXXXX";
    int is_temporary = !strcmp(mode, "temporary-code");
    int file = is_temporary ? mkstemp(name) : memfd_create("jit", 0);
    if (is_temporary) unlink(name);
    if (ftruncate(file, PAGE)) return 91;
    map(NULL, PAGE, PROT_READ | PROT_WRITE, MAP_SHARED, file);
    map(NULL, PAGE, PROT_READ | PROT_EXEC, MAP_SHARED, file);
  } else if (!strcmp(mode, "temporary-library")) {
    char name[] = "ffiXXXXXX";
    map(NULL, PAGE, PROT_READ | PROT_EXEC, MAP_PRIVATE, mkstemp(name));
    unlink(name);
  }

  sleep_forever(NULL);
}
